.name { overflow-wrap: anywhere }

/* An address is what tells two people apart, so none of it is ever cut off. */
.address { display: block; white-space: normal; overflow-wrap: anywhere }
