ul { outline: none }
li > div { min-width: 0; overflow-wrap: anywhere }
li small, li strong { white-space: normal }
li > a, li > button { flex: none }

/* On a phone, the buttons go under the words. */
@media (width < 30rem) {
  li { flex-wrap: wrap }
  li > div { flex-basis: 100% }
}
