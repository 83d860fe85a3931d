# Storm Claims Nowcast

A live estimate of how many insurance claims a storm has caused, allowing for those that people
haven't reported yet. So far it only counts the claims in a file.
