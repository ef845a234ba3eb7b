<style>
svg { font: 14px Helvetica, Arial, sans-serif }
text { text-anchor: middle; fill: #26221c }
.left { text-anchor: start }
.title { font-family: Georgia, serif; font-weight: bold }
.faint { font-size: 12px; fill: #746c60 }
.paper { fill: #fffdf7 }
.string { stroke: #8c8476 }
.bar { stroke: #26221c; stroke-width: 1.4 }
.band { opacity: 0.3 }
.finger0 { fill: #a09480 }
.finger1 { fill: #1c68b0 }
.finger2 { fill: #1d7f52 }
.finger3 { fill: #b85f00 }
.finger4 { fill: #8a45a8 }
.dot.finger0 { fill: #fffdf7; stroke: #746c60; stroke-width: 1.4 }
.fret { font-weight: bold; fill: #fff }
.on0 { fill: #26221c }
.gap { fill: #fde6e3; stroke: #c2261b }
.alert, text.awkward { fill: #c2261b; font-weight: bold }
.bracket { fill: none; stroke: #746c60 }
.bracket.awkward { stroke: #c2261b }
</style>
