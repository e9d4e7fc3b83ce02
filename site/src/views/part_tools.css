.part-tools { margin-top: 2.5rem }
hgroup { flex: 1 1 16rem }
hgroup > * { margin: 0 }
