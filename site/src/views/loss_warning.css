.alert { font-weight: 600 }
