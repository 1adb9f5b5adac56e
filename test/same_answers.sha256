df8a0d0c385cef852c06d4b60fdc0dc04506c431a3a6eefd6e9d2becd42c1cb1  ball.model
757db2f2b4b861bdec53ffb415aa62a3d2be9799f591167781dd93b87a3296d3  cumulus.model
fe332a5c0390d1ead57d2701e04ce46ce11cb0dade56f2422d93b2ba8069abab  far.model
19abaed1851f36deb739c678f3ddd9b3b871ee52138de5b9c69dddbdcfa6b040  thread.model
cc14a19da9d049a1c7615f711a767c8c72e0c569d6e3e695dd29131196778f0f  tower.model
49a6a5d0c8b65e2d6043e0b4e2a1ba99b0c4e49d86ac1d494282137fd14100a2  ball.txt
6e65bfba532a9e85d2453678d444f0dc41f22cf17d13f2df01a73a60da372454  cumulus.txt
b2e1df5f7a04f59ccb35be16f7bf8d88168396f1a74a1746cd040155989f5836  far.txt
38712f21d1e9700dd64839215ac8814cd17728648dee5ce444718547738c1f41  thread.txt
09126ca3a1403bfd68ea8a60cc41ff15f24f512c74e6c5cf1cad5813d8704823  tower.txt
37171f83efbe117a28165a2f3be1eec2e8bfb7ff64416651804690ed2e89c1f9  ball-dot.png
463127c13e62227252aa79073ed6d319cb350949e2e0c6e8c53cd93b198256dd  ball-small.png
cad191408dcc909d42afb83f60ad1fb4154935bbdc536c50a5dda0b75d0c7a41  cumulus-default.png
81a454bee6f6008402566e12e6c144962fdcc4c5f32d9c4c6bd605e6b0ea8676  far-side.png
a47f772e15bfbad39afc3eddfc36057b28d7b4a7a2fe9dce777fa234a47ba990  thread-end.png
443132cac2f91086909a86c972fdb8e5859ae00dab68217537730cf677bd667a  tower-large.png
d6a2b34b6fc1d4fefd7a5997375c01809d5b23f57c6cf1fcc1206a78f4524591  tower-noon.png
7fcc25a429c90926290101d704b7bf2e02f9feaff0187cd06f21dd35246b0865  tower-thin.png
