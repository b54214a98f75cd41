<style>
text { font: 12px Helvetica, Arial, sans-serif; fill: #2d2a26 }
polyline { fill: none; stroke-linejoin: round }
.title { font-size: 26px; font-weight: bold }
.heading { font-size: 14px; font-weight: bold }
.note { font-size: 14px; fill: #5c564d }
.muted { fill: #6b645a }
.middle { text-anchor: middle }
.end { text-anchor: end }
.paper { fill: #f8f5ee }
.panel { fill: #fff; stroke: #cfc8ba }
.grid { stroke: #ece8df }
.curve { stroke: #2d2a26; stroke-width: 1.5 }
.ahead { fill: #a9d0ec }
.back { fill: #f8d38c }
.balance { stroke: #4b3a9b; stroke-width: 2.5 }
polyline.dump { stroke: #c23b2e; stroke-width: 5 }
polyline.buy { stroke: #11806a; stroke-width: 5 }
text.dump { fill: #b03024 }
text.buy { fill: #0d6e5b }
.bold { font-weight: bold }
.backing { fill: #fff }
.leader { stroke: #8d8578; stroke-width: 0.8 }
.arrow { stroke: #2d2a26; stroke-width: 1.5 }
.arrowhead { fill: #2d2a26 }
.earth { fill: #e4dccb }
.cut { fill: #c98f66 }
.fill { fill: #a9c79a }
.underground { clip-path: url(#underground) }
.sky { clip-path: url(#sky) }
.ground { stroke: #6e4f2f; stroke-width: 1.5 }
.grade { stroke: #2d2a26; stroke-width: 2.5 }
.reach { stroke: #6b645a; stroke-width: 0.7 }
polyline.barrier { stroke: #a3216f; stroke-width: 1.5; stroke-dasharray: 6 4; opacity: 0.6 }
text.barrier { fill: #a3216f }
</style>
