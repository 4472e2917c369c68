@import "stet/look";
@import "./layouts.css";

@palette { color: #ffc93c; gray: cool }

/* Each file of views has its own sheet. This one has what they share, and layouts.css has where they
   go in each size of window. */
:root {
  --ink: #14213a;
  --quiet: #a9b8d0;
  --fee: #ffb95a;
  --advice: #5ff2dc;
  --steel: #d8674a;
  --cable: #14213a;
  --hull: #1d3557;
  --window: #7fc4e0;
  --radius: 10px;
  --font-sans: ui-rounded, "Avenir Next", "Segoe UI", system-ui, sans-serif;
  --font-heading: var(--font-sans);
}

.port-redcliff { --paint: #ee5a4b; --paint-dark: #9c2b22; }
.port-goldsand { --paint: #f9c234; --paint-dark: #a06f08; }
.port-greenholm { --paint: #45bd78; --paint-dark: #1b6f41; }
.port-bluehaven { --paint: #449ff0; --paint-dark: #1b5799; }
.port-violet { --paint: #a97bea; --paint-dark: #603aa3; }

/* `--haze` is a color, and how much of it to mix into the land. */
.sky-morning {
  --zenith: #74b9e8; --skyline: #fde9cf; --sea: #2f8fb3; --haze: #fff1dc 20%;
  --sun: #fff6d0; --sun-at: -300px -330px; --cloud: #ffffffd0;
}
.sky-noon {
  --zenith: #3f9be0; --skyline: #cdeefb; --sea: #1785b8; --haze: #e5f6ff 15%;
  --sun: #fffbe6; --sun-at: -300px -420px; --cloud: #ffffffe0;
}
.sky-sunset {
  --zenith: #54478f; --skyline: #ffb273; --sea: #46598f; --haze: #7a2f5a 25%;
  --sun: #ffe3a1; --sun-at: -300px -290px; --cloud: #ffb8a8a0; --window: #ffdf8e; --steel: #7c3541;
}
.sky-night {
  --zenith: #0d1738; --skyline: #46609f; --sea: #172f5e; --haze: #0a1234 55%; --stars: 1;
  --sun: #f4f1dc; --sun-at: -310px -440px; --cloud: #8fa3d630; --window: #ffe27a; --steel: #96524e;
  --cable: #aebbd6; --hull: #35548a;
}
.sky-gale {
  --zenith: #3c4a5e; --skyline: #a5b4bb; --sea: #2c5866; --haze: #263648 40%;
  --sun: transparent; --sun-at: 0 0; --cloud: #28344599; --window: #ffdf8e; --steel: #b55a45;
}

/* The page is always dark, so these turn the look's grays to navy. */
.game {
  --background: #14213a;
  --card: #1b2b49;
  --popover: #1b2b49;
  --secondary: #2b3f66;
  --accent: #2b3f66;
  --muted: #2b3f66;
  --border: #33476e;
  --muted-foreground: #a9b8d0;
  background: var(--ink);
}
