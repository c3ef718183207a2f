<style>
  text { font-family: Helvetica, Arial, sans-serif; fill: #1b2530 }
  polyline { fill: none; stroke-linecap: round; stroke-linejoin: round }
  .paper { fill: #fff }
  .strong { font-weight: bold }
  .quiet { fill: #566370 }
  .fine-grid { stroke: #dde8ee; stroke-width: 0.6 }
  .grid { stroke: #aec4d1; stroke-width: 0.8 }
  .frame { fill: none; stroke: #1b2530; stroke-width: 1.2 }
  .reference { stroke: #1b2530; stroke-width: 3.2; stroke-linecap: butt }
  .guide { stroke: #1b2530; stroke-width: 1.4 }
  .dot { fill: #1b2530 }
  .break { stroke: #fff; stroke-width: 5 }
  .label { stroke: #fff; stroke-width: 3; stroke-linejoin: round; paint-order: stroke }
  .example { stroke: #0b62c4; stroke-width: 2.4 }
  .riser { stroke: #0b62c4; stroke-width: 1.3; stroke-dasharray: 5 5 }
  .turn { fill: #fff; stroke: #0b62c4; stroke-width: 2 }
  .pencil { fill: #0b62c4 }
  .flagged { fill: #c62828; fill-opacity: 0.06; stroke: #c62828; stroke-width: 1.2 }
  .miss { fill: none; stroke: #c62828; stroke-width: 1.6 }
  .warning { fill: #c62828 }
</style>
