<style>
path, circle { fill: none; stroke-linecap: round; stroke-linejoin: round }
text { fill: #1c2530; font-family: Arial, "Noto Sans JP", "Yu Gothic", Meiryo, sans-serif }
.middle { text-anchor: middle }
.end { text-anchor: end }
.bold { font-weight: bold }
.title { font-size: 6px; font-weight: bold }
.verdict { font-size: 3.6px; font-weight: bold }
.note { fill: #566270 }
.warning { fill: #b3261e }
.border { stroke: #1c2530; stroke-width: .5 }
.table { fill: #f3f4f6; stroke: #1c2530; stroke-width: .35 }
.hole { stroke: #8793a1; stroke-width: .13 }
.area { fill-rule: evenodd; stroke-width: .13 }
.right { fill: #f5c211; fill-opacity: .3; stroke: #b8900a }
.left { fill: #1fa0e0; fill-opacity: .22; stroke: #2a86b5 }
.boundary { stroke: #12664f; stroke-width: .6 }
.obstacle { fill: #d9a39b }
.obstacle, .outline { stroke: #8c2f24; stroke-width: .35 }
.plate { fill: #b9c2cd; fill-opacity: .75; stroke: #1c2530; stroke-width: .35 }
.bolt { fill: #1c2530 }
.link { fill: white; fill-opacity: .55; stroke: #34465e; stroke-width: .25 }
.pose { stroke: #34465e; stroke-width: .5 }
.joint { fill: white; stroke: #1c2530; stroke-width: .35 }
.station { fill: #e8590c; stroke: white; stroke-width: .35 }
.missed { stroke: #b3261e; stroke-width: .7 }
.heading { stroke: #1c2530; stroke-width: .35 }
.dimension, .extension { stroke: #1c2530; stroke-width: .15 }
.arrow { fill: #1c2530 }
.rule { stroke: #c9d0d8; stroke-width: .15 }
.leader { stroke: #1c2530; stroke-width: .2 }
.tag { fill: white; fill-opacity: .9; stroke: #8793a1; stroke-width: .13 }
.fixture { fill: #6b1d14 }
.translucent { opacity: .5 }
</style>
