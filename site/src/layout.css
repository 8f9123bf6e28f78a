/* The top bar has room for one line. */
.own-name { max-width: 30vw; overflow: hidden; text-overflow: ellipsis; white-space: nowrap }
