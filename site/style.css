@import "stet/look";

@palette { color: #2456c9; gray: warm }

:root {
  --font-heading: "Iowan Old Style", "Palatino Linotype", Palatino, Georgia, serif;
  --background: light-dark(#faf6ec, #1c1a18);

  --cobalt: #2a5fdf;
  --teal: #12b5a5;
  --saffron: #ffbe1f;
  --coral: #f9573f;
  --plum: #a23fb5;
  --ivory: #fffaea;
}
