<style>
text { font: 12px Helvetica, Arial, sans-serif; fill: #2d2a26 }
polyline { fill: none; stroke-linejoin: round }
.title { font-size: 26px; font-weight: bold }
.heading { font-size: 14px; font-weight: bold }
.note { font-size: 14px; fill: #5c564d }
.muted { fill: #6b645a }
.middle { text-anchor: middle }
.end { text-anchor: end }
.paper { fill: #f8f5ee }
.panel { fill: #fff; stroke: #cfc8ba }
.grid { stroke: #ece8df }
.curve { stroke: #2d2a26; stroke-width: 1.5 }
.ahead { fill: #a9d0ec }
.back { fill: #f8d38c }
.balance { stroke: #4b3a9b; stroke-width: 2.5 }
polyline.dump { stroke: #c23b2e; stroke-width: 5 }
polyline.buy { stroke: #11806a; stroke-width: 5 }
text.dump { fill: #b03024 }
text.buy { fill: #0d6e5b }
.bold { font-weight: bold }
.halo { stroke: #fff; stroke-width: 4; stroke-linejoin: round; paint-order: stroke }
.leader { stroke: #8d8578; stroke-width: 0.8 }
.arrow { stroke: #2d2a26; stroke-width: 1.5 }
.arrowhead { fill: #2d2a26 }
</style>
