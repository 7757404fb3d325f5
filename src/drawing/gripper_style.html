<style>
.gripper { fill: none; stroke: #1c2530; stroke-width: .35 }
.blocked.gripper { stroke: #d40000 }
</style>
