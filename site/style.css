@import "stet/look";
@palette { color: #1596c4 }

html, body { height: 100%; margin: 0; overflow: hidden; background: #06375c; }
main { color: #f2fbff; background: none; }
canvas { position: fixed; inset: 0; width: 100%; height: 100%; touch-action: none; }
.no-gpu { position: fixed; inset: 45% 1rem auto; text-align: center; font-size: 1.2rem; }
