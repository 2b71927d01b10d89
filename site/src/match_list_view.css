li > div { min-width: 0; overflow-wrap: anywhere }
li small, li strong { white-space: normal }
li > a { flex: none }
