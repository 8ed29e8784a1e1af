/* The sky and the rock run on past the view box, to fill whatever shape the window has. */
.scene { display: block; width: 100%; height: 100%; overflow: visible; user-select: none; touch-action: pinch-zoom }
