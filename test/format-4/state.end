
433442904 23828 29 2 6313
