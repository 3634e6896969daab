@import "stet/look";

@palette { color: #b8372f; gray: warm }

:root {
  --font-heading: "Iowan Old Style", "Palatino Linotype", Palatino, Georgia, "Liberation Serif", serif;
  --radius: 10px;

  --sea: #0c3440;
  --foam: #e9f6f4;
  --outline: #14202e;
  --octopus: #b394ea;
  --thread: #7fb4ba;
  --yarn: #ff6557;
  --gold: #ffd45e;
  --mint: #7df0b4;
  --linen: #fbf4e6;
}

body {
  min-height: 100dvh;
  background: radial-gradient(120% 90% at 38% -10%, #1f7180, #11485a 45%, var(--sea) 80%) var(--sea);
}
