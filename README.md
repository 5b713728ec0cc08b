# cascade
A stack of Bloom filters that tells an offline checker exactly which issued permits have been revoked.
