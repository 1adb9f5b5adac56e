41362305bf84c8ffdf6a010adc81a5cf1e83407745ce47473276b984110ae9da  20.model
1d6502c1e5adcb16380f532fea052933e00bde81d18d55f0f7ed8f516c96c6d2  4.model
ecae4641d1604f07cb9c141addb7317f5569b298b32d37840574f88355ad60c9  20.txt
6c64da9337f521e1879290c9303f896f656d1a29ed93f68220a940a055f7371a  4.txt
3c61b4ce9b64689965503d550449cfc89f58df5bc532ed3894b049d87853d62b  0.png
2e2fd82fd907436eba1c013c003cbe286dd01a613b54ea7aa49df3be6766948e  1.png
3f2ad6552cc5a46b52e6ab9d2811d1883a98abbfaa10d54d78a5e5b7c6fd06ce  10.png
447553d12942eebea4fac1fc6344aa800f482f6fa2489c70c72601054f7b7dbe  11.png
950b8377e81a20170c70a3f766117dead6834977dc3981f0a31d94ed2466d8c6  2.png
2cd953f41b4baa92290613de32e52d9c9120da725d075fa3aea7b496ab93ac41  3.png
d27fffe1955c984f8b0ad092e8e989628e7688504c34a68ddea09542a46d76e9  4.png
3d9ab4bfbfbaf6d4349b12e4d9e996497c231020844583c75c393c915a05f06c  5.png
e1fa94003b48919ed108354a0c9ed4decfa143a721df450db04a3b730bade979  6.png
8e67f2d1ca66135d4339ad8f67eb6461202f778ee242dab4ab50fa010c351f53  7.png
0a206adaf6d889f1b52bea28aa8a43d6f734499604ab172f71b11a59c7af1641  8.png
20d5d5694a0c7b29513170c88616350144dc314d3735211074c5f0465fdaca60  9.png
