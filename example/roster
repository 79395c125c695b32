active @ana @cy @eli
departed @bo

team @acme/web @ana @cy
team @acme/billing @eli @bo
team @acme/platform @acme/storage
team @acme/storage @bo
