.wood { fill: #20263f; }
.edge { fill: #7f8fba; translate: 0 -1.6px; }
.edge .left_trunk { translate: 1.6px 1px; }
.edge .right_trunk { translate: -1.6px 1px; }
.twigs { fill: #343d5e; }
.shaded { fill: #17404b; }
.moonlit { fill: #2f6d6b; }
.crown .twigs { fill: #161d35; }
.crown .shaded { fill: #0b2131; }
.crown .moonlit { fill: #143845; }

.wood path, .edge path { transition: fill 0.2s; }
.wood .lit { fill: #4b4559; }
.edge .lit { fill: #f0d69a; }
