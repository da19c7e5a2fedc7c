¼‰ëx ®8–ø•MÛc W>žTšT~À¨±Ø¥Mi