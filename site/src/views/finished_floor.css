#finished-floor { display: block; width: 100%; max-height: 845px; margin-top: 12px; }

.walls { fill: none; stroke: #292420; }
.wall-names { fill: #292420; font-weight: 600; text-anchor: middle; }
