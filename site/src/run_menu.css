.run-menu { max-width: min(20rem, 100vw - 9.5rem) }
.run-menu span { overflow: hidden; text-overflow: ellipsis; white-space: nowrap }
