41362305bf84c8ffdf6a010adc81a5cf1e83407745ce47473276b984110ae9da  20.model
1d6502c1e5adcb16380f532fea052933e00bde81d18d55f0f7ed8f516c96c6d2  4.model
ecae4641d1604f07cb9c141addb7317f5569b298b32d37840574f88355ad60c9  20.txt
6c64da9337f521e1879290c9303f896f656d1a29ed93f68220a940a055f7371a  4.txt
afdf00f4bccc0a5304107ea550857f8f3e32113a97725694bd6cec014762b130  0.png
34f84465edbe033c09b38b9d21e7941676fe840be32e1c472992a89c77f70028  1.png
ce90ff64b6ffc181cd6ff2a8ec3d4f5e18b92c363f464b6f1617801c83b6e4e7  10.png
8c1305011f039ee0777e75f0887bdfeffe417fa4c8ab2f3adcb0e45d5e7da243  11.png
537b0500dbe33e5232878a0bee463aa97205dbc93336d2ea6316480b895fd2b6  2.png
1cab7cac9379a98b78610ef9397e4f11ee0a2440332fa183f7d121ff1fe6fd3d  3.png
c2bc2702497018282d86ae5c7605b6fe918410079f8cc647755539f5f14df750  4.png
9a9047238f98d4d962a7152db476e1d8c2dcbc43d1708b601ac9277b62f4305f  5.png
9055597f4e0b17e45a5255d84219738339d178cfe39db339a6b9359ba9a57394  6.png
ea9840fd26504814b0f6c2555755562e33c7c97a565efb0df7fd7e78f3033d93  7.png
87bc7fb71ebb6f26a0b7314631e787354bf37bd5675ea83aeaeecc68c8ab9737  8.png
35756b1beb62cc2122159b65211adf648a19ce26d184b6bc33906f23be18c9d4  9.png
