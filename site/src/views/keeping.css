.refusal { order: 1; flex-basis: 100% }
