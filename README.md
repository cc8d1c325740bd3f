# puzzleroom

A Stet package that simulates an escape room, so that its designer can rehearse it before wiring the props.
