// Simulates an escape room, so that its designer can rehearse it before wiring the props.

pub module
