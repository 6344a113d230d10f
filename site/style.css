@import "stet/look";

@palette { color: #0b7a8f; gray: warm }

:root { --font-size: 14px; }

html { background: light-dark(#f5f1ec, #111010); }
