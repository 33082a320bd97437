.shadow { fill: #0003; }
.ink { fill: var(--silhouette); }
.cloth { fill: currentColor; }
.breeches { fill: #fffaea; }
.waistcoat { fill: #e8c35e; }
.cloth, .breeches, .waistcoat { stroke: #1d182080; stroke-width: 0.7; stroke-linejoin: round; }

.fold, .trimming, .glove { fill: none; stroke-linecap: round; stroke-linejoin: round; }
.fold { stroke: #0002; stroke-width: 1.2; }
.trimming { stroke: #e8c35e; stroke-width: 2; }
.glove { stroke: #f3e7cd; stroke-width: 3.8; }
