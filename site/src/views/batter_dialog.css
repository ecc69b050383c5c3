fieldset { min-width: 0; margin: 0.9rem 0 0; padding: 0; border: 0 }
.names { grid-template-columns: repeat(2, minmax(0, 1fr)) }
.names button { height: auto; padding: 0.25rem 0.5rem; white-space: normal; overflow-wrap: anywhere }
.effect { margin: 0.6rem 0 0; font-weight: 700 }
.why { margin: 0.6rem 0 0; overflow-wrap: anywhere }
