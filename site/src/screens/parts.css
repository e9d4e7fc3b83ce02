.numbered { --drawing-size: 1.6rem; display: inline-flex; align-items: center; gap: 0.6rem; vertical-align: middle }
