@import "stet/look";

@palette { color: #3f2aa0 }

#easel { display: block; width: 100%; height: 90dvh; }
.segmented { position: absolute; top: 0 }
