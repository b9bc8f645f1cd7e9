/* On a phone, this takes a line of its own under the person's name. */
form.row { min-width: min(100%, 20rem) }
