/* Either can hold a population's name, which may be one long word. */
h2, p { overflow-wrap: anywhere }
