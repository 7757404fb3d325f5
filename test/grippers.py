# The check of the grippers' circles, which drawing.py and route.py share.
from plane import expect_near, is_inside, turn


def check_grippers(run):
    """Each pose has the gripper on its tool point, at its true size, and under no name's tag."""
    plan, gripper = run.plan, run.cell["arm"].get("gripper")
    if not gripper:
        assert not plan.elements("gripper")
        return

    assert plan.class_in_legend("Gripper") == "gripper"
    for pose_class, circle_class in [("pose", "gripper"), ("blocked pose", "blocked gripper")]:
        centers = plan.centers(circle_class)
        diameters = [plan.diameter(circle) for circle in plan.elements(circle_class)]
        expect_near(centers, [pose[2] for pose in plan.lines(pose_class)])
        expect_near(diameters, [gripper["diameter"]] * len(centers))
        for center, diameter in zip(centers, diameters):
            rim = [center + diameter / 2 * turn(degrees) for degrees in range(360)]
            assert not any(is_inside([tag], spot) for tag in plan.lines("tag") for spot in rim)
