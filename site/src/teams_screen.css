.members > li, .applicants > li { align-items: center }
