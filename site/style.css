@import "stet/look";

@palette { color: #1f6f8b; gray: warm }

:root {
  --paper: #fffaf0;
  --ink: #26303a;
  --duckling: #ffd23d;
  --big-flap: #ffa53d;
  --lifted: 0 3px 14px rgb(15 25 35 / 0.25);
  --font-sans: ui-rounded, "Nunito", "Trebuchet MS", system-ui, sans-serif;
  --font-heading: "Cooper Black", Georgia, "Liberation Serif", serif;
  --radius: 12px;
}

main {
  color: var(--ink);
  user-select: none;
  position: fixed;
  inset: 0;
  overflow: hidden;
}

#stage {
  position: absolute;
  inset: 0;
  width: 100%;
  height: 100%;
  touch-action: none;
}

dialog { border: 0; border-radius: 24px; background: var(--paper); color: var(--ink) }
