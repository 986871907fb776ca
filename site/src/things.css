.linen { stroke: #fff; stroke-opacity: 0.045; stroke-width: 1.4; }
.edging { fill: none; stroke: #fff6e3; stroke-width: 1.1; opacity: 0.8; }
.tape { stroke: #0d1630; stroke-opacity: 0.55; stroke-width: 14; }
.stitches { stroke: #8fa3d4; stroke-opacity: 0.5; stroke-dasharray: 7 6; }
.shadow { fill: #060b1c; fill-opacity: 0.33; }

.layer { fill: none; stroke-linejoin: round; }
.edge { stroke: #15224a; stroke-width: 10; }
.thread { stroke-width: 5; stroke-linecap: round; }
.knot { stroke: #15224a; stroke-width: 1.5; }

.pin-shadow { stroke: #060b1c; stroke-opacity: 0.33; stroke-width: 2; }
.ping { fill: none; stroke: #fff1c9; animation: ping 0.5s ease-out forwards; }
.pulled { animation: pull 0.45s ease-in forwards; }

.body { translate: 0 -15px; transform-origin: 0 15px; }
.body .shadow { translate: 3px 3px; }
.lifted { scale: 1.3; animation: rise 0.12s ease-out; }
.lifted .shadow { translate: 10px 9px; }
.wire { fill: none; stroke: #d9ae55; }
.grooves { stroke: #4d2a10; stroke-opacity: 0.4; stroke-width: 0.8; }

@keyframes rise { from { scale: 1; } }
@keyframes pull { to { translate: -22px -60px; scale: 2; opacity: 0; } }
@keyframes ping { to { scale: 3.5; opacity: 0; } }
