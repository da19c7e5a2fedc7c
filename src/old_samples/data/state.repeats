 Ú	™p	nîø>ªÍ÷ÁÅô[†ïfkµ:¢5¹›QÕ¾Å5«