<style>
polygon.pit { fill: #5fd0b3; stroke: #0a4f42; stroke-width: 1.5 }
polygon.tip { fill: #f59a8f; stroke: #7d1f16; stroke-width: 1.5 }
text.pit { fill: #0d6e5b }
text.tip { fill: #b03024 }
</style>
