@import "stet/look";
@import "./layout.css";

@palette { color: #b8232b; gray: warm }

/* By day the page is linen and birch, and by night it's black lacquer. */
:root {
  --radius: 10px;
  --font-heading: "Iowan Old Style", "Palatino Linotype", Palatino, Georgia, "DejaVu Serif", serif;
  --font-figures: ui-rounded, "Avenir Next", "Segoe UI", "DejaVu Sans", sans-serif;
  --cloth: light-dark(#f5e9d3, #191110);
  --paper: light-dark(#fffaf0, #291d1a);
  --ink: light-dark(#35211a, #f6e9d4);
  --faint: light-dark(#76594a, #bfa792);
  --lacquer: light-dark(#a81d26, #f0b848);
  --gold: #f2bd45;
  --right: light-dark(#23753f, #7fd49a);
  --wrong: #d3172a;
  --secondary: light-dark(#fffaf0, #3a2a25);
  --accent: light-dark(#fcf3e0, #3a2a25);
  --wash: 22%;
  --lift: 0 0 0 1px light-dark(#e3d0ae, #46322a), 0 10px 26px -14px light-dark(#6b421e90, #000);
}

html, body { background: var(--cloth); color: var(--ink) }

/* Each doll has her own paint and hair, on the board and in the tree. */
.olga { --paint: #d0342c; --hair: #e3a532 }
.vera { --paint: #2b69c4; --hair: #5b3420 }
.nina { --paint: #e19a12; --hair: #33211c }
.zoya { --paint: #2e9150; --hair: #b8541f }
.mila { --paint: #8848b8; --hair: #e3a532 }
.anya { --paint: #e5628f; --hair: #5b3420 }
.lida { --paint: #129a9e; --hair: #33211c }
.raya { --paint: #e6691e; --hair: #5b3420 }
.dasha { --paint: #5552b5; --hair: #b8541f }
.katya { --paint: #86a11e; --hair: #33211c }
.sonya { --paint: #a82a62; --hair: #e3a532 }
.tanya { --paint: #3fa2dc; --hair: #b8541f }
.yulia { --paint: #96603a; --hair: #33211c }
.galya { --paint: #5f7888; --hair: #e3a532 }

@media (prefers-reduced-motion: reduce) {
  *, ::before, ::after { animation: none !important; transition: none !important }
}

dialog { background: var(--paper); color: var(--ink) }
dialog > header { display: flex; align-items: center; justify-content: space-between }
dialog h2 { margin: 0; color: var(--lacquer); font: 700 1.4rem var(--font-heading) }
