<style>
path, circle { fill: none; stroke-linecap: round; stroke-linejoin: round }
text { fill: #1c2530; font-family: Arial, "Noto Sans JP", "Yu Gothic", Meiryo, sans-serif }
.middle { text-anchor: middle }
.end { text-anchor: end }
.bold { font-weight: bold }
</style>
