@import "stet/look";

@palette { color: #d02f2f; gray: warm }

:root {
  --ink: #241c2e;
  --paper: #fdf6e3;
  --red: #d02f2f;
  --pencil: #4d7fb3;
}

.picture { display: block; width: 100% }
