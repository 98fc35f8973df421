.grout { fill: #d3e2dc }
.tile { fill: #e7f1ec }
.counter { fill: #4a3428 }
.counter-edge { fill: #87603f }
.hardboard { fill: #c9a272 }
.hole { fill: #a37d52 }
.paper { fill: #fbf1dc; opacity: 0.72 }
