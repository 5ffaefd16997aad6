.members > li, .applicants > li { align-items: center }

/* An address is what tells two applicants apart, so none of it is ever cut off. */
.applicants small { white-space: normal; overflow-wrap: anywhere }
