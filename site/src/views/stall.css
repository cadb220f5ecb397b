.stall { display: block; width: 100%; }

.awning { filter: drop-shadow(0 8px 8px rgb(0 0 0 / 0.4)); }
.awning path { fill: #c9402b; }
.awning .pale { fill: #fbf1dc; }
.awning .fold { fill: rgb(60 10 0 / 0.13); }

.counter path { stroke: rgb(70 40 10 / 0.25); stroke-width: 2; }
