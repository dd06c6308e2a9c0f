<style>
text { font: 12px sans-serif; fill: #1d2733 }
.title { font-size: 17px; font-weight: bold }
.name { font-weight: bold }
.note { font-size: 11px; fill: #5b6775 }
.stage { fill: #dce9f7; stroke: white; stroke-width: 2 }
.device { fill: #eef1f4 }
.grid { stroke: #d5dbe1 }
.area { fill: #1565c0; fill-opacity: 0.1 }
.effect { fill: none; stroke: #1565c0; stroke-width: 1.6 }
.sent { fill: none; stroke: #e8710a; stroke-width: 1.2; stroke-dasharray: 4 3 }
</style>
