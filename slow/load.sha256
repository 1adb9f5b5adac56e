fee27e44d2426f6c43fa22c356f2f2d0f3f2e71ea2da87a4265ffb928e2631c0  20.model
8ecf52343d2f4b4926b850f80560a347c4e0bd0b161cda6364601c14a1d15df6  4.model
f3968c9e64c27f7716dcfd0b901fd9817d276d42db53f6887625654c652da8c3  20.txt
63882177751c4b14d71e917eaa5d1f1a19c7b9ad022aac08fdac47cec6bc7474  4.txt
ca761a6fa29fda4362f401a38bf5e433a899b2f5b643dbc361bd86f12b553255  0.png
b4fbc621c5ca7a3decc37d5da673967857d6dd05775179cfe3c3941f70186610  1.png
f7034c0604c5190cb19129c43414a3fff4d00b3da773d145a837b04efde02c28  10.png
9eeb1edbac254ab44e77fe7b8751bb2f8e12330f51c94620076a0c42b0614677  11.png
7c9754f1622c7b98021fce73411c560f3170ae65a3a60e9a4c4d703c6d8b936d  2.png
043ef9c4ff676c09f9f20360af60063c6affc2924677dec4c6ed8998766c6d54  3.png
f0accbfe97fcf69bb99fc60a57e344b4e43e71a16bed92e9b65e5ebc91632a20  4.png
9b015d8f8447d16bd738971005c401236b13c24ea46d144ddf1acdc6a06d9486  5.png
c53ca63b75857497fb7951a39ec189bf60b64363ab2c76c5331e0b58b8de7203  6.png
2a0b2a494331bc87c67ce987fc5bf47e49ead4844207346ecc8384b487dc6d8a  7.png
52aacc05cc9334d7a6bf05f5c216702150ee63bcfeb6580091995e415102ee5c  8.png
7757b33f44ca01944bc79f0f2a777a411ab35fa18b74f8d8a7aa86da9e9b9613  9.png
