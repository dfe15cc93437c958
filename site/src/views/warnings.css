.alert { flex-wrap: wrap; align-items: center }
.alert p { flex: 1 1 20rem; max-width: none }
