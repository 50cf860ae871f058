@import "stet/look";

@palette { color: #5ff0c8; gray: cool }

canvas { display: block; width: 100%; height: 100dvh }
