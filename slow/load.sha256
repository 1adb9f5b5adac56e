188b2e6d97166f748a4edb96b8963c602aab31f768201dc880bec72aa7b63565  20.model
1d6502c1e5adcb16380f532fea052933e00bde81d18d55f0f7ed8f516c96c6d2  4.model
5e7cd7d8171af68134093e9b2e9a3bf5f93bd401d2fe7a19b204ea1ce4871951  20.txt
6c64da9337f521e1879290c9303f896f656d1a29ed93f68220a940a055f7371a  4.txt
92c49cb249c192c1ad8438b2abef6b5b28d9f5aa5ce9067b01dd775b864e93fd  0.png
1670f88f475854d4a6d89ef2b58b10494640360e66af4d1c747916c4a3d437f4  1.png
680cfb497d893415fbf23a0888b7e86ab7d3aa59f08b85c5380610487b7f3d24  10.png
89e060c0c7a15d74985cfe0f89a7dc9a1072e83a546ac3882567623435320b06  11.png
6a993fa7d42a75e59c3b13c9c365b2ec93cf28ab77fe84ef8e571308d8b46b75  2.png
3f175c0a078ae89c73afbf70994923e39dd72a68e002cb02f1b3343b5ff73b65  3.png
6bc05ab412fdff32a2f9b7fb5b1be355710ecb68a2ee046476618a982bee8089  4.png
f76246659d9aa493bf4850224af0caab41f73eaa8f56ba6b31d31cfa4106a8b6  5.png
21010eb4e458c7136608e781d9d29bfb96f57234b0a21c6ac558b81eff5387e7  6.png
fe68d07af028c965c25bc997b48fbc1ef60575b977b019dea033796e7cedcb12  7.png
f7712696c914fd75225b73ff5c9565c01bee7317ca67ec50a3e517613ba60122  8.png
be5bdffce9710e72867b7c7c9eed63dc298aeebccd947c2fbbb4bbfbcbb56efa  9.png
