.silhouette { fill: #c6bfb3; }
.changed { fill: var(--ink); }
