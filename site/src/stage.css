.stage {
  width: 100%;
  height: 100%;
  user-select: none;
  touch-action: manipulation;
  -webkit-tap-highlight-color: transparent;
  --steel: #d8674a;
  --cable: var(--ink);
  --window: #7fc4e0;
}

.sky-morning {
  --zenith: #74b9e8; --skyline: #fde9cf; --sea: #2f8fb3; --haze: #fff1dc30;
  --sun: #fff6d0; --sun-at: -300px -330px; --cloud: #ffffffd0;
}
.sky-noon {
  --zenith: #3f9be0; --skyline: #cdeefb; --sea: #1785b8; --haze: #e5f6ff20;
  --sun: #fffbe6; --sun-at: -300px -420px; --cloud: #ffffffe0;
}
.sky-sunset {
  --zenith: #54478f; --skyline: #ffb273; --sea: #46598f; --haze: #7a2f5a40;
  --sun: #ffe3a1; --sun-at: 690px -235px; --cloud: #ffb8a8a0; --window: #ffdf8e; --steel: #7c3541;
}
.sky-night {
  --zenith: #0d1738; --skyline: #46609f; --sea: #172f5e; --haze: #0a123488; --stars: 1;
  --sun: #ffffff; --sun-at: -310px -440px; --cloud: #8fa3d630; --window: #ffe27a; --steel: #96524e;
  --cable: #aebbd6;
}
.sky-gale {
  --zenith: #3c4a5e; --skyline: #a5b4bb; --sea: #2c5866; --haze: #26364866;
  --sun: transparent; --sun-at: 0 0; --cloud: #28344599; --window: #ffdf8e; --steel: #b55a45;
}
