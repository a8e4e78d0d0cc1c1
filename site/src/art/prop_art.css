.prop { stroke-linejoin: round; }
.texture { fill: none; }
.edge { fill: none; stroke: var(--ink); stroke-width: 5; }
.coping, .curb, .pane, .counter, .awning, .fruit, .crate, .brass { stroke: var(--ink); stroke-width: 3; }

.joint { fill: none; stroke: #2b243324; stroke-width: 2.5; }
.stone { stroke: #ffffff12; stroke-width: 22; stroke-linecap: round; }

.cobbles .body { fill: #574a55; }
.wet_stone .body { fill: #37465a; }
.cobbles .texture, .wet_stone .texture { fill: url(#cobbles); }
.curb { fill: #a39390; }
.wet_stone .curb { fill: #7fa9c4; }
.glint { stroke: #d9f1ff70; stroke-width: 5; stroke-linecap: round; stroke-dasharray: 130 40 25 380 70 260; }

.house .body, .wall .body { fill: var(--brick); }
.house .texture, .wall .texture { fill: url(#bricks); }
.coping { fill: #f1dfc0; }
.pane { fill: var(--pane); }
.glazing { fill: none; stroke: #f1dfc0; stroke-width: 5; }

.stall .body { fill: #4a3238; }
.counter { fill: #b9783f; }
.awning { fill: #2e8b6f; }
.awning.other { fill: var(--paper); }
.fruit { fill: #e8603a; }
.fruit.other { fill: #b5c94a; }

.crate { fill: #d39a55; }
.panel { fill: #b0763c; stroke-width: 2; }
.brace { stroke: #d39a55; stroke-width: 13; }

.barrels .body { fill: #4a3238; }
.barrel { fill: #8894a0; stroke: var(--ink); stroke-width: 3; }
.lid { fill: #c48a4e; stroke-width: 2; }
.rack { fill: none; stroke: #b9783f; stroke-width: 10; }

.barge .body { fill: #2d3b55; }
.gunwale { fill: #d6503a; stroke: var(--ink); stroke-width: 3; }
.porthole { fill: #bfe6ea; stroke: #f0bd4a; stroke-width: 5; }

.jetty .body, .post .body { fill: #8a5c3a; }
.jetty .texture { fill: url(#piles); }
.cap { fill: #d39a55; stroke: var(--ink); stroke-width: 3; }

.bridge .body { fill: #b9a58c; }
.bridge .texture { fill: url(#bricks); }
.arch { fill: #4a4350; stroke: #f1dfc0; stroke-width: 22; }

.tiles .body { fill: #d9713c; }
.slate .body { fill: #5a7096; }
.tiles .texture, .slate .texture { fill: url(#shingles); }
.attic { fill: var(--pane); stroke: #f1dfc0; stroke-width: 10; }

.ice .body { fill: #6fb3d9; }
.ice-cap { fill: #e9fbff; }
.rime { stroke: #e9fbff; stroke-width: 22; }

.railing .body { fill: #24584c; }
.brass { fill: #f0bd4a; }
.receding { fill: none; stroke: #24584c66; stroke-width: 6; }
