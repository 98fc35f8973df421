.grout { fill: #d3e2dc }
.tile { fill: #e7f1ec }
.counter { fill: #4a3428 }
.counter-edge { fill: #87603f }
