.alert { margin-block: 0 }
