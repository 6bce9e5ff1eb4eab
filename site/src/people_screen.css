/* On a phone, a person's buttons go under their name. */
.list li { flex-wrap: wrap }
.list li > div { flex: 1 1 16rem }
