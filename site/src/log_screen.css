li > div { min-width: 0; overflow-wrap: anywhere }
li p { margin: 0 }
li small { white-space: normal }
