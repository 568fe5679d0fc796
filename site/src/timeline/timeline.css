.scroller { overflow-x: auto; container-type: inline-size; overscroll-behavior-x: contain }
.canvas { position: relative; user-select: none }
