li { flex-wrap: nowrap }
li > div { min-width: 0; overflow-wrap: anywhere }
