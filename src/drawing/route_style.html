<style>
.move { stroke: #6a1fb0; stroke-width: .5 }
.move.arrow { fill: #6a1fb0 }
.blocked { stroke: #d40000; stroke-width: .5 }
.blocked.move { stroke-dasharray: 1.5 1.2 }
.blocked.arrow { fill: #d40000; stroke-dasharray: none }
.blocked.link { fill: #d40000; fill-opacity: .4; stroke-width: .35 }
</style>
