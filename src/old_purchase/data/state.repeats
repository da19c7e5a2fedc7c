“±ºÁùÍ8†ò^°w8-³¼_qÉMRõXes¶³¼Šßá¨™