df8a0d0c385cef852c06d4b60fdc0dc04506c431a3a6eefd6e9d2becd42c1cb1  ball.model
660dd49e742d8983bdd4bc6c9fcf70eac809dcfb73a8412e8ea6160d2a30a418  cumulus.model
fe332a5c0390d1ead57d2701e04ce46ce11cb0dade56f2422d93b2ba8069abab  far.model
19abaed1851f36deb739c678f3ddd9b3b871ee52138de5b9c69dddbdcfa6b040  thread.model
ef29c1277893ecf6be1524d51af65a7125de5adc0870f8348b79a515bffcd88e  tower.model
49a6a5d0c8b65e2d6043e0b4e2a1ba99b0c4e49d86ac1d494282137fd14100a2  ball.txt
16ad76d7c741e60e9cc50b420a8b58e168d09657f20ef5814d1f5887ebe5094e  cumulus.txt
b2e1df5f7a04f59ccb35be16f7bf8d88168396f1a74a1746cd040155989f5836  far.txt
38712f21d1e9700dd64839215ac8814cd17728648dee5ce444718547738c1f41  thread.txt
ab0d8f0a8a573d555b276bb397dbc95373f32464f9930520080bb2a774401334  tower.txt
37171f83efbe117a28165a2f3be1eec2e8bfb7ff64416651804690ed2e89c1f9  ball-dot.png
463127c13e62227252aa79073ed6d319cb350949e2e0c6e8c53cd93b198256dd  ball-small.png
7a31b140f4e6c6a647e4133fa6693fc6ca2a97cec76db3b79795df1bf07285e6  cumulus-default.png
9835fb61acf98537443d9d2e7724a9ded749c13216745c7e1663c3de1207630b  far-side.png
a47f772e15bfbad39afc3eddfc36057b28d7b4a7a2fe9dce777fa234a47ba990  thread-end.png
11c79a6590dd5c3cc3197fdccdb9283d936ad96d7ed8290992ba0b106945ded8  tower-large.png
a2771c24ad484063e60ca558479493f84c0b257d481014a8d560d98d979084dd  tower-noon.png
0137a28a971405b256d3db0e53284689c32ba9db2d2651cc600b275b7e2c06da  tower-thin.png
