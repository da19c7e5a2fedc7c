r║/%ЁZЧ⌠$╖q▐Iф╙█n╓=*Ф©bmоч`·D:шP-