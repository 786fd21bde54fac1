h2 { font-size: 1rem }
hgroup p { font-size: 0.875rem }
ul:empty { display: none }
li > div { min-width: 0; overflow-wrap: anywhere }
li small { white-space: normal }
